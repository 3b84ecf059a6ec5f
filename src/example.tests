// The folder that README.md invites people to try.
import system { FakeDisk }

pub const files = embed "../example/"

// Returns a disk that has a copy of it, called "day".
pub fn disk() -> FakeDisk {
  var disk = FakeDisk.new()
  for (name, bytes) in files { disk.files["day/{name}"] = copy bytes }
  disk
}
