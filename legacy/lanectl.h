/* The older controller of the buffer lanes. It assigns painted bodies to lanes, picks the next one
 * for assembly, and remembers recent releases. It's ANSI C, and knows nothing of due times.
 *
 * Lanes and rules are numbered from 0. A function that runs out of memory aborts. */
#ifndef LANECTL_H
#define LANECTL_H

#include <stddef.h>

#define LC_NO_LANE (-1L)

struct lc_body {
  struct lc_body *prev, *next;
  long id;
  int is_held;
  unsigned char *needs; /* For each rule, whether the body has its option. */
};

struct lc_queue {
  struct lc_body *first, *last;
  unsigned long size, capacity;
};

/* At most `limit` of any `window` bodies in a row may have the option. */
struct lc_rule {
  unsigned long limit, window;
};

struct lanectl {
  struct lc_queue *lanes;
  long lane_count;
  struct lc_rule *rules;
  size_t rule_count;
  struct lc_queue recent; /* The latest releases, oldest first, as many as the longest window. */
  long undo_lane;         /* The lane of the last release, while that can still be overruled. */
};

struct lanectl *lc_open(const unsigned long *capacities, long lane_count,
                        const struct lc_rule *rules, size_t rule_count);
void lc_close(struct lanectl *lc);

/* Puts a body in a lane and returns that lane, or LC_NO_LANE if all are full. Ids have to rise with
 * each body. `needs` has a flag, 0 or 1, for each rule. */
long lc_enter(struct lanectl *lc, long id, const unsigned char *needs);

/* Puts a body at the back of this lane, wherever lc_enter would have put it. An older body needs a
 * lower id. Returns 0, and changes nothing, if the lane is absent or full. */
int lc_place(struct lanectl *lc, long lane, long id, const unsigned char *needs, int is_held);

/* Adds a body that left before this controller was opened to the recent releases, as the latest. */
void lc_remember(struct lanectl *lc, long id, const unsigned char *needs);

/* Sets or clears a body's hold. Returns 0 if the body isn't in a lane. */
int lc_set_held(struct lanectl *lc, long id, int is_held);

/* Releases a body and returns its lane, or LC_NO_LANE if every lane is empty or held. */
long lc_release(struct lanectl *lc);

/* Puts the body that was just released back at the front of its lane, and releases from `lane` in
 * its place. Returns 0, and changes nothing, if that lane is the same one, empty or held, or if a
 * body has entered, been placed or been remembered since. */
int lc_overrule(struct lanectl *lc, long lane);

#endif
