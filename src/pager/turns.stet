// How commands take turns at a store. Queries share a lock on its folder, and an edit has it alone.
part of pager

pub type Access = reading | editing

// A wait for a lock is made of any number of waits this long. One with no end would write to the
// log.
const lock_wait = 100ms

// Opens a store's folder, and waits for its lock.
fn locked_folder(path: Path, access: Access) -> (io.Folder, io.Lock) {
  loop {
    folder = match access {
      :reading => io.Folder.open_to_read(path)
      :editing => io.Folder.open_to_edit(path)
    }

    lock = wait_for_turn(folder, access)

    // Another store may have been moved into this one's place during the wait.
    if io.stat(path) is some(named) and folder.stat() is some(held) and named.is_same_file(held) {
      // Whoever saved an entry may not have synced its name, and what this run sees has to last.
      if folder.exists(journal_name) { folder.sync() }
      return (folder, lock)
    }
  }
}

// The folder's lock alone would let overlapping readers keep an editor out for good. So everyone
// first goes through a gate, which is a second lock. A reader lets go of it at once, and an editor
// keeps it until it has the folder.
fn wait_for_turn(folder: io.Folder, access: Access) -> io.Lock {
  var gate: io.File? = none
  if access is :reading { _ = locked_gate(folder, access) }
  loop {
    // The editor that's ahead of this one may make or replace the file that's the gate.
    if access is :editing and not is_gate(folder, gate) {
      gate = none
      gate = locked_gate(folder, access)
    }

    return folder.lock(lock_wait, shared: access is :reading) catch io.Error { reason: :busy, .. } {
      continue
    }
  }
}

// The gate only orders the commands, and it's the folder's lock that keeps them apart. So one that
// can't open or lock it goes on without, and reports any fault in the file when it comes to read
// it.
fn locked_gate(folder: io.Folder, access: Access) -> io.File? {
  loop {
    gate = try open_gate(folder)
    gate.lock(lock_wait, shared: access is :reading) catch error {
      if error.reason is :busy { continue }
      return none
    }

    return gate
  }
}

// The gate is one of the store's own files, so that nobody has to write anything to use it.
fn open_gate(folder: io.Folder) -> io.File? {
  for name in [pages_name, journal_name] {
    return folder.open(name) catch _ { continue }
  }

  none
}

fn is_gate(folder: io.Folder, file: read io.File?) -> Bool {
  file is some(held) and open_gate(folder) is some(gate) and held.stat().is_same_file(gate.stat())
}
