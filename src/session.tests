import system { FakeDisk }

with Fs, Disk, FileInfo, FileControl = FakeDisk.new()

fn saved_session() -> io.Folder {
  folder = io.Folder.open_or_create("session")
  _ = load_or_start(folder, ["1-a", "2-b"])
  var journal = Journal.open(folder)
  journal.session.tracks["cart.py"] = Track("cart.py")
  journal.save()
  folder
}

test "a session in which a file's name is damaged isn't resumed, with or without a checksum" {
  folder = saved_session()
  var saved = each(folder.read(file_name), bytes.encode(load(folder)))
  saved[saved.find_bytes("cart.py") else panic("it's saved")] = 'H'
  folder.save(file_name, saved)
  expect load(folder) fails Damaged {}
}

test "a session is read back as it was saved, or not at all" (place: u16, damage: u8, cuts: Bool) {
  folder = saved_session()
  original = load(folder)
  var saved = folder.read(file_name)
  at = Int(place) % saved.size
  if cuts { saved.truncate(at) } else { saved[at] ^= damage }
  folder.save(file_name, saved)
  loaded = load(folder) catch Damaged(_) {
    expect cuts or damage != 0
    return
  }

  expect loaded == original
}

test "a session that was saved with no checksum is resumed" {
  folder = saved_session()
  original = load(folder)
  folder.save(file_name, bytes.encode(original))
  expect load(folder) == original
}
