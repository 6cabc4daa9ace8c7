import system { FakeDisk, FakeEnv, FakeLog, FakeStdout }
import unix

test "the demo repairs a share and restores the file" {
  var disk = FakeDisk.new(), stdout = FakeStdout.new()
  disk.files["folio"] = List.filled_by(1000, at => u8.wrap(at * at))
  code = with Console = edit stdout,
      Log = FakeLog.new(),
      Process = unix.FakeProcess.new(),
      Env = FakeEnv { arguments: ["folio"] },
      Fs, Disk, FileInfo, FileControl = edit disk {
    main()
  }

  expect code == 0
  expect stdout.out.utf8_lossy() == """
    1000 bytes became 6 shares of 600.
    Bologna loses its disks, and Dublin is offline.
      Coimbra sends 200 bytes.
      Erfurt sends 200 bytes.
      Aberdeen sends 200 bytes.
    Bologna has rebuilt its share of 600 bytes.
    Bologna and Fribourg have restored all 1000 bytes.

    """
}
