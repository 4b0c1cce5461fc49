// Manifests for tests.
import sha256
import ./manifest { Fingerprint, Manifest }
import ./temporary

pub fn patterns() -> temporary.Patterns {
  temporary.Patterns.read(["*.tmp"]) catch e { panic("{e}") }
}

pub fn fingerprint_of(content: [u8]) -> Fingerprint {
  Fingerprint { size: content.size, digest: sha256.sha256(content) }
}

// Each file is a path and its content.
pub fn manifest_of(files: [(Str, Str)]) -> Manifest {
  var manifest = Manifest.empty(patterns())
  for (path, content) in files {
    manifest.add(path, fingerprint_of(content)) catch e { panic("{path} is {e}") }
  }

  manifest
}
