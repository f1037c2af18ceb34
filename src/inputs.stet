// The files that the simulator reads, which have to stay the same for its runs to belong together.
import codec
import io
import sha256 { Sha256 }
import system
import tasks

// The SHA-256 of what a file holds, in hex.
pub type Digest = Text

// Each file goes by its name, which is its path as the plan spells it.
pub type Digests = Map<Text, Digest>
pub type Paths = Map<Text, Path>

pub type Inputs { paths: Paths, pub readonly digests: Digests }

pub type BadInput = changed(name: Text) | unreadable(name: Text, reason: system.FsError)

pub fn Inputs.read(take paths: Paths) -> Inputs {
  var digests: Digests = Map()
  for name, path in paths {
    digests[name] = digest_of(name, path, () => {})
  }

  Inputs { paths, digests }
}

// If the task was canceled, it isn't known whether the files have changed.
pub type Checked = unchanged | canceled

// Reads the files again, and fails at the first that doesn't hold what it did. Reading may take
// long, so `meanwhile` is called as it goes.
pub fn Inputs.check<E>(self, meanwhile: fn() fails E) -> Checked {
  claim if succeeds and result is :unchanged {
    every name, _ in @paths {
      any digest_of(read, _) returned digest { read == name and digest == @digests[name] }
    }
  }

  {
    compare(
      @paths.keys(),
      @digests,
      name => digest_of(name, @paths[name], meanwhile),
      bad => fail bad,
    )
  } catch e {
    // A cancel makes the reading fail, which says nothing about the file.
    if tasks.is_canceled() and e is not BadInput.changed(_) { return :canceled }
    fail e
  }

  :unchanged
}

// Fails at the first file that had another digest `then` than it has `now`. Both have to name the
// same files, and none is read.
pub fn check_same(then: Digests, now: Digests) {
  compare(then.keys(), then, name => now[name], bad => fail bad)
}

// The files that can't be read, or no longer have these digests, in the order of `paths`.
pub fn differences(paths: Paths, digests: Digests) -> List<BadInput> {
  // A file is left out only if it was read, and has its old digest.
  claim every name, _ in paths {
    result.any(bad => bad is :changed(named) | :unreadable(named, _) and named == name)
      or any digest_of(read, _) returned digest { read == name and digests.get(name) == digest }
  }

  var found = List<BadInput>()
  compare(
    paths.keys(),
    digests,
    name => digest_of(name, paths[name], () => {}),
    bad => found.push(bad),
  )
  found
}

// Calls `on_bad` for each named file, in order, that can't be read or has another digest now.
fn compare<E>(
  names: [Text],
  expected: Digests,
  digest_now: fn(Str) -> Digest fails BadInput | E,
  on_bad: fn(BadInput) fails E,
) {
  for name in names {
    digest = digest_now(name) catch BadInput(bad) {
      on_bad(bad)
      continue
    }

    if digest != expected[name] { on_bad(:changed(name)) }
  }
}

fn digest_of<E>(name: Str, path: Path, meanwhile: fn() fails E) -> Digest {
  var hash = Sha256()
  {
    file = io.open(path)

    // Reading a pipe would take its contents from the simulator, and a device may never end.
    match file.stat().kind {
      :file => {}
      :folder => fail file.error(:is_folder)
      _ => fail file.error(:not_file)
    }

    file.read_with(chunk => {
      if not tasks.yield_now() { fail file.error(:canceled) }
      hash.add(chunk)
      meanwhile()
    })
  } catch io.Error(e) {
    fail BadInput.unreadable(name, e.reason)
  }

  codec.hex(hash.digest())
}
