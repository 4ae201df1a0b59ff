// What a running game remembers of its save file, and so when it may replace that.

// A file's contents are known by their SHA-256. Each save that fails while the file is missing adds
// a version, so whole copies would pile up.
pub type Hash = [u8; 32]

type Standing =
  | safe      // It's in the file, and would outlast a power cut.
  | in_doubt  // It may be in the file, but a save has failed or the file has only just come back.
  | away      // It may be in a file that has gone and could come back, as on an unplugged drive.

data Version { hash: Hash, standing: Standing }

// Each version that the game has read or written, and hasn't since replaced.
pub type Memory { versions: List<Version> }

pub spec fn Memory.has(self, hash: Hash) -> Bool {
  not every version in @versions { version.hash != hash }
}

// `found` is what's in the file, here and below. It's none if that's missing.
pub fn Memory.new(found: Hash?) -> Memory {
  hash = found else return Memory { versions: [] }
  Memory { versions: [Version { hash, standing: :safe }] }
}

// **The save is safe,** and **saving resumes.** The file has to be missing, or as the game left it.
pub fn Memory.may_replace(self, found: Hash?) -> Bool {
  claim result == if found is some(hash) { @has(hash) } else { true }

  found is none or @versions.any(version => version.hash == found)
}

pub fn Memory.is_safe(self, hash: Hash) -> Bool { @versions.has(Version { hash, standing: :safe }) }

// If the file is missing, or is one that has come back, the one that was there has gone away.
pub fn Memory.note_found(edit self, found: Hash?) {
  returned = @versions.find_where(version => version.standing is :away and version.hash == found)
  if found is not none and returned is none { return }

  for edit version in @versions { version.standing = :away }
  if returned is some(at) { @versions[at].standing = :in_doubt }
}

// A write may fail before or after it has replaced the file, which then holds either version.
pub fn Memory.note_failed_write(edit self, found: Hash?, written: Hash) {
  @versions.retain(version => version.standing is :away or version.hash == found)
  for edit version in @versions {
    if version.standing is :safe { version.standing = :in_doubt }
  }

  @versions.push(Version { hash: written, standing: :in_doubt })
}

pub fn Memory.note_write(edit self, written: Hash) {
  @versions.retain(version => version.standing is :away)
  @versions.push(Version { hash: written, standing: :safe })
}
