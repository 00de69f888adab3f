// Makes commands take turns, so that neither steady readers nor steady writers shut the others out.
//
// The folder's lock is what keeps them apart: readers share it, and a writer has it alone. But it
// has no queue, so two more locks decide who may ask for it:
//
//     live  the gate, which a command holds while it waits for the folder. Readers share it, so a
//           writer that's waiting there keeps out the readers that come later.
//     side  held by a writer throughout. The next writer waits here and not at the gate, which
//           leaves that to the readers who came meanwhile.
//
// A lock ends with its process, and a shared one needs no right to write.
import io

// It lasts until it's dropped.
pub type Turn { lock: io.Lock, only_writer: io.File? = none }

pub fn wait_to_read(folder: io.Folder) -> Turn {
  gate = folder.open("live")
  gate.lock(shared: true)
  lock = folder.lock(shared: true)
  gate.unlock()
  Turn { lock }
}

pub fn wait_to_write(folder: io.Folder) -> Turn {
  gate = folder.open_to_write("live", create: false)
  only_writer = folder.open_to_write("side", create: false)
  only_writer.lock()
  gate.lock()
  lock = folder.lock()
  gate.unlock()
  Turn { lock, only_writer }
}
