// The files that the simulator reads, which have to stay the same for its runs to belong together.
import codec
import io
import sha256 { Sha256 }
import system

// Each file goes by its path as the plan spells it.
pub type Inputs { paths: Map<Text, Path>, pub readonly digests: Map<Text, Text> }

pub type BadInput = changed(name: Text) | unreadable(name: Text, reason: system.FsError)

pub fn Inputs.read(take paths: Map<Text, Path>) -> Inputs {
  var digests = Map<Text, Text>()
  for name, path in paths { digests[name] = digest_of(name, path) }
  Inputs { paths, digests }
}

fn digest_of(name: Str, path: Path) -> Text {
  var hash = Sha256()
  {
    file = io.open(path)

    // Reading a pipe would take its contents from the simulator, and a device may never end.
    if file.stat().kind is not :file { fail file.error(:not_file) }
    file.read_with(chunk => hash.add(chunk))
  } catch e {
    fail BadInput.unreadable(name, e.reason)
  }

  codec.hex(hash.digest())
}
