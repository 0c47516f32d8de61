// The stores that may not be edited: those whose file of pages is write-protected, or has another
// hard link.
//
// Pages are written in place, so they'd change in every folder that has the file. (A journal can be
// shared, since it's only ever replaced or removed.) No lock stops anyone from making a link, so an
// edit looks for one three times, and each look does something that the others can't:
// 1. When its turn comes, in `refuse_unless_editable`. That refuses it before the store is read,
//    and before any time is spent on it.
// 2. When it's committed, in `refuse_new_hard_link`. The work may have taken minutes, and this is
//    the last moment at which it can be refused with nothing changed.
// 3. After it's in the journal, in `Pager.write_in_place`, at the very file that's about to be
//    written. This look is what keeps the other folder safe. It's too late to refuse the edit, so
//    that stays in the journal.
part of pager

// A store that's only in its journal has no file of pages yet, and a commit makes one of its own.
fn refuse_unless_editable(folder: io.Folder) {
  // It only opens the file, to learn whether it may, and changes nothing.
  claim never uses files except [io.Folder.open_to_write, file_details.metadata_of]
  claim before io.Folder.open_to_write(_, _, may_create, _, _) { not may_create }

  file = folder.open_to_write(pages_name, create: false) catch error {
    if error.reason is :missing { return }
    if error.reason is :denied | :read_only { fail FolderError.write_protected }
    fail error
  }

  refuse_hard_link(file)
}

fn refuse_new_hard_link(folder: io.Folder) {
  file = folder.open(pages_name) catch io.Error { reason: :missing, .. } { return }
  refuse_hard_link(file)
}

fn refuse_hard_link(file: io.File) {
  if file_details.metadata_of(file).links > 1 { fail FolderError.hard_linked }
}

// Whether the latest look at a file's hard links was at this one's, and found no other.
spec fn has_one_name(file: io.File) -> Bool {
  last file_details.metadata_of<io.File>(seen) returned found
    and identical(seen, file)
    and found.links <= 1
}
