// A test that uses a Desk says `with desk`, which gives it an empty disk.
import system { FakeDisk, FakeEnv }

with Env = FakeEnv { vars: Map(), arguments: [] }, Fs, Disk, FileInfo, FileControl = FakeDisk.new()
