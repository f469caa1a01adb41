// The folder that a window has open. Its files are reached through a handle, so whatever has taken
// its name since is never touched, even if that happens in the middle of a save.
import file_details { LastLink }
import io

pub type HeldFolder { path: Path, opened: io.Folder, _lock: io.Lock }

// The folder's name no longer leads to it.
pub data MovedAway {}

pub MovedAway is Shown {
  fn text(self) -> LogLine {
    "the trek's folder has been moved, or another has taken its name"
  }
}

// Makes the folder if it's missing. Fails with :busy if another window holds it, since the two
// would save over each other's changes.
pub fn HeldFolder.new(path: Path) -> HeldFolder {
  opened = io.Folder.open_or_create(path)
  lock = opened.lock(0s)
  HeldFolder { path, opened, _lock: lock }
}

// A handle follows no links, so this gives the name that any inside the folder lead to.
fn HeldFolder.locate(self, name: Str, last: LastLink = :follow) -> Text {
  (some(named), some(held)) = (io.stat(@path), @opened.stat()) else fail MovedAway {}
  if not named.is_same_file(held) { fail MovedAway {} }
  file_details.resolve_inside_text(@path, name, last) catch e { fail @opened.error(name, e.reason) }
}

// Returns none if there's no such file.
pub fn HeldFolder.read(self, name: Str) -> List<u8>? {
  located = @locate(name)
  @opened.read(located) catch io.Error { reason: :missing, .. } { none }
}

// A subfolder that's missing has none.
pub fn HeldFolder.list_names(self, name: Str) -> List<Text> {
  located = @locate(name)
  @opened.list_names(located) catch io.Error { reason: :missing, .. } { [] }
}

pub fn HeldFolder.save(self, name: Str, text: Str) { @opened.save(@locate(name), text) }
pub fn HeldFolder.make_folders(self, name: Str) { @opened.make_folders(@locate(name)) }
pub fn HeldFolder.remove(self, name: Str) { @opened.remove(@locate(name, :keep_link)) }
