// A search's folder. It's held open, since she may move or delete it and give its name to another.
import file_details
import io
import system

pub type Folder { pub readonly name: Path, opened: io.Folder }

// The name no longer leads to the folder that was opened.
pub data Lost {}

// Another tuner has locked it.
pub data InUse { name: Text }

pub fn Folder.open_or_create(name: Path) -> Folder {
  Folder { name, opened: io.Folder.open_or_create(name) }
}

pub fn Folder.open_to_read(name: Path) -> Folder {
  Folder { name, opened: io.Folder.open_to_read(name) }
}

pub fn Folder.lock(self) -> io.Lock {
  @opened.lock(0s) catch io.Error { reason: :busy, .. } { fail InUse { name: "{@name.display()}" } }
}

pub fn Folder.check_in_place(self) {
  // A loop of links is :invalid.
  found = io.stat(@name) catch io.Error { reason: :invalid, .. } { none }
  (some(named), some(own)) = (found, @opened.stat()) else fail Lost {}
  if not named.is_same_file(own) { fail Lost {} }
}

// An open folder follows no link by itself, but she may have linked a file to another inside it.
fn Folder.resolve(self, file: Str) -> Text {
  if @opened.stat(file)?.kind is not some(:link) { return file }
  file_details.resolve_inside_text(@name, file, :follow) catch e {
    if e.reason is not :missing { fail @opened.error(file, e.reason) }
    system.decode_file_name(file_details.link_target_in(@opened, file))
  }
}

pub fn Folder.read(self, file: Str) -> List<u8> { @opened.read(@resolve(file)) }

// It's atomic and durable. If the folder is lost before it's over, it fails.
pub fn Folder.save(self, file: Str, contents: [u8]) {
  @check_in_place()
  target = @resolve(file)
  @opened.save(target, contents) catch e {
    @check_in_place()

    // A folder keeps its name while `rm -r` empties it, and "." leads to it even after that.
    if e.reason is :missing and target == file { fail Lost {} }
    fail e
  }

  @check_in_place()
}
