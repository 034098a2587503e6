import system { FakeDisk }
import ./disks { list_next, make_file }

with Fs, Disk, FileInfo, FileControl = FakeDisk.new()

// Keeping the second would leave out the first with no mark, since nothing would look amiss.
test "of two folders that are listed under one name, the first is the one to be found" {
  for name in ["t/a/f", "moved/f"] { make_file(1, [name]) }
  first = file_details.metadata("moved", follow: false) else panic("it was just made")
  folder = io.Folder.open_to_read("t")
  list_next([("a", :folder), ("a", :folder)])
  FileInfo.stat.answer_next(:ok(first))
  expect list(folder) == [Entry { name: copy "a".bytes, listed: :folder(id_of(first)) }]
}
