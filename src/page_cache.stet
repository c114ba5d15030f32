// Linux answers a read from memory when it can, even with bytes that it failed to save. To find out
// what the device really holds, the file's cached pages have to be dropped first. Stet has no call
// for that, so page_cache.c answers this port.
import glue
import grants

pub port PageCache {
  // Names the file that `evict` acts on.
  attach(file: grants.Readable) fails glue.LibraryError

  // Drops the pages that aren't waiting to be written, so sync the file first.
  evict() fails glue.LibraryError
}
