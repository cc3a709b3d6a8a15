import system { FakeDisk }

with Fs, Disk, FileInfo, FileControl = FakeDisk.new()

test "an undone choice stays in the file as a comment" {
  io.save("game", "// mine\n1\n\nWait")
  var save = SaveFile.open("game")
  save.undo()
  save.add(2, "Leave")
  expect io.read_text("game") == "// mine\n1\n\n// undone: Wait\n3. Leave\n"

  save.undo()
  save.undo()
  expect io.read_text("game") == "// mine\n// undone: 1\n\n// undone: Wait\n// undone: 3. Leave\n"
}
