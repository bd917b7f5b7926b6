// The only way to a banner's files. An io.Folder follows no link, and can't name anything above it.
import io
import ./address { FilePath }
import ./banner { Files }

pub type BannerFolder { folder: io.Folder }

pub fn BannerFolder.open(path: Path) -> BannerFolder {
  BannerFolder { folder: io.Folder.open_to_read(path) }
}

// Links, pipes and devices are left out, so a reference to one is broken.
pub fn BannerFolder.files(self) -> Files {
  var files: Files = Map()
  for entry in @folder.walk(enter: _ => true) {
    if entry.stat.kind == :file { files[FilePath(entry.name)] = entry.stat.size }
  }

  files
}

pub fn BannerFolder.read(self, path: FilePath) -> List<u8> { @folder.read(path) }
