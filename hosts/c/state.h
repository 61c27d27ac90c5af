// Keeps a diary in the file STATE.
#pragma once
#include <errno.h>
#include <unistd.h>
#include "die.h"
#include "elevator.h"

// Returns false if there's no such file.
static bool load_diary(const char *path, elevator_Diary *diary) {
  FILE *file = fopen(path, "rb");
  if (!file && errno == ENOENT) return false;

  long size = file && fseek(file, 0, SEEK_END) == 0 ? ftell(file) : -1;
  uint8_t *saved = size < 0 ? NULL : malloc((size_t)size + 1);
  if (!saved || fseek(file, 0, SEEK_SET) != 0 || fread(saved, 1, size, file) != (size_t)size) {
    die("can't read STATE");
  }
  fclose(file);

  elevator_DiaryOrNone restored = elevator_Diary_restore((elevator_Bytes){saved, size});
  free(saved);
  if (!restored.is_some) die("STATE is damaged");
  *diary = restored.value;
  return true;
}

// Writes a new file and renames it, so that a power cut leaves one whole version or the other.
static void save_diary(const char *path, const elevator_Diary *diary) {
  // The entries have to reach the disk first. A pipe or a terminal can't be synced.
  if (fsync(STDOUT_FILENO) != 0 && errno != EINVAL) die("can't write the diary");

  char draft[4096];
  if (snprintf(draft, sizeof draft, "%s.new", path) >= (int)sizeof draft) die("STATE is too long");

  elevator_U8List saved = elevator_Diary_save(diary);
  FILE *file = fopen(draft, "wb");
  if (!file || fwrite(saved.data, 1, saved.size, file) != saved.size || fflush(file) != 0 ||
      fsync(fileno(file)) != 0 || fclose(file) != 0 || rename(draft, path) != 0) {
    die("can't write STATE");
  }
  elevator_drop_U8List(&saved);
}
