// The files that the simulator reads, which have to stay the same for its runs to belong together.
import codec
import io
import sha256 { Sha256 }
import system
import tasks

// Each file goes by its path as the plan spells it.
pub type Inputs { paths: Map<Text, Path>, pub readonly digests: Map<Text, Text> }

pub type BadInput = changed(name: Text) | unreadable(name: Text, reason: system.FsError)

pub fn Inputs.read(take paths: Map<Text, Path>) -> Inputs {
  var digests = Map<Text, Text>()
  for name, path in paths {
    digests[name] = digest_of(name, path, () => {})
  }

  Inputs { paths, digests }
}

// Reads the files again, and fails unless they hold what they did. Returns false if the task was
// canceled before that was known. Reading may take long, so `meanwhile` is called as it goes.
pub fn Inputs.check<E>(self, meanwhile: fn() fails E) -> Bool {
  claim if succeeds and result {
    every name, _ in @paths {
      any digest_of(read, _) returned digest { read == name and digest == @digests[name] }
    }
  }

  for name, path in @paths {
    digest = digest_of(name, path, meanwhile) catch e {
      if tasks.is_canceled() { return false } else { fail e }
    }

    if digest != @digests[name] { fail BadInput.changed(name) }
  }

  true
}

// The files that can't be read, or no longer have these digests, in the order of `paths`.
pub fn differences(paths: Map<Text, Path>, digests: Map<Text, Text>) -> List<BadInput> {
  // A file is left out only if it was read, and has its old digest.
  claim every name, _ in paths {
    result.any(bad => bad is :changed(named) | :unreadable(named, _) and named == name)
      or any digest_of(read, _) returned digest { read == name and digests.get(name) == digest }
  }

  var found = List<BadInput>()
  for name, path in paths {
    digest = digest_of(name, path, () => {}) catch bad {
      found.push(bad)
      continue
    }

    if digest != digests[name] { found.push(:changed(name)) }
  }

  found
}

fn digest_of<E>(name: Str, path: Path, meanwhile: fn() fails E) -> Text {
  var hash = Sha256()
  {
    file = io.open(path)

    // Reading a pipe would take its contents from the simulator, and a device may never end.
    match file.stat().kind {
      :file => {}
      :folder => fail file.error(:is_folder)
      _ => fail file.error(:not_file)
    }

    file.read_with(chunk => {
      if not tasks.yield_now() { fail file.error(:canceled) }
      hash.add(chunk)
      meanwhile()
    })
  } catch io.Error(e) {
    fail BadInput.unreadable(name, e.reason)
  }

  codec.hex(hash.digest())
}
