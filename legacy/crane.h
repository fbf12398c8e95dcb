/* The shop's old crane module. It checks moves, and digs for one plate at a time. */
#ifndef CRANE_H
#define CRANE_H

#include <stdbool.h>
#include <stdint.h>

/* A move's destination is a stack's number, or this. */
#define CRANE_CUTTER (-1)

/* The caller owns the plates. This module only relinks them. */
struct crane_plate {
  int64_t kind, length, width, thickness;
  struct crane_plate *below;
};

struct crane_yard {
  int64_t max_height, max_overhang;
  int64_t stack_count;
  struct crane_plate **tops; /* NULL for an empty stack */
};

typedef void crane_log(void *context, const struct crane_plate *plate, int64_t from, int64_t to);

/* Returns whether a plate of this kind is on top of `from`, and may be set down on `to`. */
bool crane_check(const struct crane_yard *yard, int64_t kind, int64_t from, int64_t to);

/* Makes a move that has passed crane_check. */
void crane_move(struct crane_yard *yard, int64_t from, int64_t to);

/* Sends the least buried plate of this kind to the cutter, and logs each move. Returns false if
   there's no such plate, or no stack can take one that's on top of it. */
bool crane_dig(struct crane_yard *yard, int64_t kind, crane_log *log, void *context);

#endif
