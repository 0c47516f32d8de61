// Making a store, and finding which version of one its files hold.
part of pager

pub type OlderFormat {}

// Begins a store, which exists from its first commit.
pub fn Pager.create(path: Path, capacity: Capacity) -> Pager {
  // Either file is a store. The looks come after the lock, so no other run can make one meanwhile.
  claim if succeeds { io.Folder.exists(_, pages_name) returned false }
  claim if succeeds { io.Folder.exists(_, journal_name) returned false }
  claim before io.Folder.exists(_, _) { io.Folder.lock(shared: false) returned _ }

  io.make_folders(path)
  (folder, lock) = locked_folder(path, :editing)
  if folder.exists(pages_name) or folder.exists(journal_name) { fail FolderError.has_store }

  changed = Entry { kept_pages: 0, pages: Map() }
  Pager { header: Header { capacity }, folder, access: :editing, lock, file: none, changed }
}

// `cache_size` is the most unchanged pages that it keeps in memory.
pub fn Pager.open(path: Path, access: Access, cache_size: Int = usual_cache_size) -> Pager {
  // Until the folder is locked, a file is only opened as the gate, and nothing is read from it.
  // Only readers share the lock.
  claim before io.Folder.read(_, _, _) { io.Folder.lock returned _ }
  claim before io.File.read_exact(_, _, _) { io.Folder.lock returned _ }
  claim before io.File.size(_) { io.Folder.lock returned _ }
  claim before refuse_unless_editable(_) { io.Folder.lock returned _ }
  claim before open_with_journal(_, _) { io.Folder.lock returned _ }
  claim before open_without_journal(_) { io.Folder.lock returned _ }
  claim never uses io.Folder.open except [open_gate, open_with_journal, open_without_journal]
  claim before io.Folder.lock(_, _, is_shared) { is_shared == (access is :reading) }
  claim if succeeds and access is :editing { refuse_unless_editable returned _ }
  claim if succeeds { result.access == access }

  (folder, lock) = locked_folder(path, access) catch io.Error { reason: :missing, .. } {
    fail FolderError.no_store
  }

  if access is :editing { refuse_unless_editable(folder) }
  (changed, file) = match read_journal(folder) {
    some(entry) => open_with_journal(folder, entry)
    none => open_without_journal(folder)
  }

  first = match changed.pages.get(0) {
    some(found) => copy found
    none => {
      image = read_image(file, 0)
      refuse_older_format(image)
      page_in(image, 0)
    }
  }

  :header(header) = first else fail Damage.in_page(0)
  if changed.pages.is_empty() and header.page_count != changed.kept_pages {
    fail Damage.wrong_file_size
  }

  Pager { header, folder, access, lock, file, changed, cache: cache_of(cache_size) }
}

fn refuse_older_format(first_image: [u8]?) {
  if first_image is some(image) and page.is_older_header(image) { fail OlderFormat {} }
}

fn read_journal(folder: io.Folder) -> Entry? {
  bytes = folder.read(journal_name) catch io.Error { reason: :missing, .. } { return none }
  refuse_older_format(journal.first_image(bytes))
  entry = journal.decode(bytes) else fail Damage.in_journal
  entry
}

fn open_with_journal(folder: io.Folder, take entry: Entry) -> (Entry, io.File?) {
  if entry.kept_pages == 0 { return (entry, none) }
  file = folder.open(pages_name)
  refuse_older_format(file.read_exact(0, page_bytes))
  if file.size() < entry.kept_pages * page_bytes { fail Damage.wrong_file_size }
  (entry, file)
}

fn open_without_journal(folder: io.Folder) -> (Entry, io.File?) {
  file = folder.open(pages_name) catch io.Error { reason: :missing, .. } {
    fail FolderError.no_store
  }

  size = file.size()
  if size % page_bytes != 0 { fail Damage.wrong_file_size }
  (Entry { kept_pages: size / page_bytes, pages: Map() }, file)
}
