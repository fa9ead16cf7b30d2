// Opens the folder above the output folder. The limits in package.stet don't list it, so these
// reach only the output folder itself, and the unfinished one that a save puts beside it.
import io
import system

pub fn open_parent(folder: Path) -> system.OpenFile {
  match FileInfo.open_parent(folder, :manage) {
    :ok(handle) => handle
    :failed(reason) => fail io.error(folder, reason)
  }
}

pub fn open_beside(folder: Path, name: [u8]) -> io.File {
  // It creates and changes nothing.
  claim never uses files except [FileInfo.open_parent, Disk.open]
  claim before Disk.open(_, mode, _) { mode is :manage }

  parent = open_parent(folder)
  match Disk.open(parent.entry(name), :manage, :private) {
    :ok(handle) => io.File.of(handle, system.decode_file_name(name))
    :failed(reason) => fail io.error(folder, reason)
  }
}
