// The fakes that a test gets by `with supervisor`.
import sockets { FakeSignals }
import system { FakeDisk }
import unix { FakeProcess }
import ./fakes { FakeBlockedSignals, FakeJob, FakeNotices }

with Job = FakeJob.new(),
  Notices = FakeNotices {},
  BlockedSignals = FakeBlockedSignals {},
  Signals = FakeSignals.new(),
  Process = FakeProcess.new(),
  Fs, Disk, FileInfo, FileControl = FakeDisk.new()
