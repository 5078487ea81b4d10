// A new file that's hashed as it's written. No other module can reach the file itself, so its hash
// can't be of anything but its contents.
import io
import sha256 { Sha256 }

pub type HashedFile {
  file: io.File,
  hash: Sha256,
  pub readonly written: ProofOnly<List<u8>> = proof_only([]),
}
  claim @hash.has_input(@written) or is_too_long(@written)

pub fn HashedFile.create(folder: io.Folder, path: Str, mode: Int) -> HashedFile {
  claim never uses files except [io.Folder.create_new]
  claim if succeeds {
    result.written.is_empty() and any io.Folder.create_new(into, name, _, bits) returned file {
      into == folder and name == path and bits == mode and file == result.file
    }
  }

  HashedFile { file: folder.create_new(path, replacing: none, mode: mode), hash: Sha256.new() }
}

pub fn HashedFile.add(edit self, chunk: [u8]) {
  claim never uses files except [io.File.add]
  claim io.File.add.calls.size <= 1 and @file == old @file
  claim if succeeds {
    io.File.add(@file, chunk) returned _ and @written == old @written + chunk
  }

  claim if io.File.add failed _ { fails }

  @file.add(chunk)
  @hash.add(chunk)
  @written = proof_only(@written + chunk)
}

pub fn HashedFile.finish(take self) -> [u8; 32] {
  claim result == sha256.sha256_of(@written) or is_too_long(@written)

  @hash.digest()
}

// std's proof of SHA-256 stops at a size that no disk holds.
spec fn is_too_long(contents: [u8]) -> Bool { contents.size >= 1 << 60 }
