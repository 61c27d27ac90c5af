// How the logger gives up.
#pragma once
#include <stdio.h>
#include <stdlib.h>

static _Noreturn void die(const char *message) {
  fprintf(stderr, "logger: %s\n", message);
  exit(1);
}
