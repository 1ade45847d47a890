import system { FakeLog, FakeStdout }

test "the demo prints only the sizes that change" {
  var stdout = FakeStdout.new()
  code = with Console = edit stdout, Log = FakeLog.new() { main() }
  expect code == 0
  expect stdout.out.utf8_lossy().lines() == [
    "Save two files",
    "  plan.txt: 4 KB -> 6 KB",
    "  work: 4 KB -> 6 KB",
    "  otter.jpg: absent -> 700 KB",
    "  photos: 900 KB -> 1600 KB",
    "  home: 904 KB -> 1606 KB",
    "Use a photo at work",
    "  work: 6 KB -> 906 KB",
    "  photos: 1600 KB -> 700 KB",
    "Throw the work away",
    "  trash: 0 KB -> 906 KB",
    "  home: 1606 KB -> 700 KB",
    "Put the trash inside itself",
    "  edit 1 was refused: trash would be beneath itself",
    "home is still 700 KB",
    `home's first page is ["photos"], of 2 children`,
    "the trash has 900 KB after plan.txt",
    "it passes 500 KB at heron.jpg, after 6 KB",
  ]
}
