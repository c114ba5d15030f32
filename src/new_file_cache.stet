// Drops a move's new file from the page cache. The sandbox of page_cache.c only lets it open the
// files that were there when the program started, so this starts another copy of the program.
import exec
import glue

pub port NewFileCache {
  evict_file(file: Path) within forever -> done | failed(Text)
}

type SecondProcess {}

SecondProcess is NewFileCache {
  fn evict_file(self, file: Path) -> NewFileCache.evict_file {
    _ = exec.output("/proc/self/exe evict -- {exec.any_argument(file)}") catch e {
      return :failed("{e}")
    }

    :done
  }
}

default NewFileCache = SecondProcess {}

// Like `PageCache.evict`, this leaves the pages that haven't been synced.
pub fn evict(file: Path) {
  claim if succeeds { NewFileCache.evict_file returned :done }

  match NewFileCache.evict_file(file) {
    :done => {}
    :failed(message) => fail glue.LibraryError { message }
    else => fail glue.LibraryError { message: "no answer" }
  }
}
