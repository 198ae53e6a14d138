// Tells whether a model is among the files that a new print would remove or replace.
//
// Paths can be spelled in many ways, so this goes by the files' identities.
import file_details
import io
import ./output

type Identity = (Int, Int)

// What's in an output folder under the program's names. A link there is removed, and what it leads
// to isn't.
pub type OldFiles { identities: Set<Identity> = Set(), links: List<Path> = [] }

pub fn OldFiles.of(path: Path) -> OldFiles {
  var files = OldFiles {}
  if io.stat(path)?.kind != :folder { return files }

  folder = io.Folder.open_to_read(path)
  for listed in folder.list_names() {
    // The program's names have no capitals, but some disks ignore case.
    name = listed.lower_ascii()
    if not output.is_own_name(name) { continue }
    stat = folder.stat(name) else continue
    files.identities.add((stat.device, stat.inode))
    if stat.kind is :link { files.links.push("{path}/{name}") }
  }

  files
}

// Whether a model is one of them, or is a link that may lead to or through one.
pub fn OldFiles.has(self, model: Path) -> Bool {
  if @identities.is_empty() { return false }
  given = file_details.metadata(model, follow: false) else return false
  if @identities.has((given.device, given.inode)) { return true }
  if given.kind is not :link { return false }

  // A link that can't be followed isn't on the way to a file that was reached.
  target = io.stat(model) else return false
  @identities.has((target.device, target.inode))
    or @links.any(link => io.is_same_file(link, model) catch _ { false })
}
