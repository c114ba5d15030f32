// The C side of page_cache.stet.
// cc:
#include "stet.h"
#include <errno.h>
#include <fcntl.h>
#include <signal.h>
#include <string.h>
#include <unistd.h>

// The program has one file, and calls from one task.
static int attached = -1;

static StetOutcome page_cache_attach(Text file, StetOutcome ok(void)) {
  // This code runs in a helper process. A power warning that's sent to the whole service mustn't
  // kill it just as the keeper starts its last save.
  if (!stet_shares_process()) signal(SIGPWR, SIG_IGN);

  int opened = open(file.data, O_RDONLY | O_CLOEXEC);
  if (opened < 0) return stet_fail("%s", strerror(errno));
  if (attached >= 0) close(attached);
  attached = opened;
  return ok();
}

// This asks for the whole file, since the kernel skips a group of pages that's only partly in range.
static StetOutcome page_cache_evict(StetOutcome ok(void)) {
  int error = posix_fadvise(attached, 0, 0, POSIX_FADV_DONTNEED);
  return error == 0 ? ok() : stet_fail("%s", strerror(error));
}
