// Is linked into the logger with --wrap=fsync and --wrap=rename. It ends the logger if a power cut
// just after a save could lose entries, since they hadn't reached the disk by then.
#define _POSIX_C_SOURCE 200809L
#include <stdio.h>
#include <stdlib.h>
#include <unistd.h>

int __real_fsync(int file);
int __real_rename(const char *from, const char *to);

static off_t synced;

int __wrap_fsync(int file) {
  if (file == STDOUT_FILENO) synced = lseek(file, 0, SEEK_CUR);
  return __real_fsync(file);
}

int __wrap_rename(const char *from, const char *to) {
  if (lseek(STDOUT_FILENO, 0, SEEK_CUR) > synced) {
    fputs("power_cut: the state was saved before its entries\n", stderr);
    exit(1);
  }
  return __real_rename(from, to);
}
