#include "lanectl.h"

#include <stdlib.h>
#include <string.h>

static void *allocate(size_t count, size_t size) {
  void *memory = calloc(count ? count : 1, size);
  if (!memory) abort();
  return memory;
}

static void push_last(struct lc_queue *queue, struct lc_body *body) {
  body->prev = queue->last;
  body->next = NULL;
  if (queue->last) queue->last->next = body;
  else queue->first = body;
  queue->last = body;
  queue->size++;
}

static void push_first(struct lc_queue *queue, struct lc_body *body) {
  body->prev = NULL;
  body->next = queue->first;
  if (queue->first) queue->first->prev = body;
  else queue->last = body;
  queue->first = body;
  queue->size++;
}

static struct lc_body *unlink_body(struct lc_queue *queue, struct lc_body *body) {
  if (body->prev) body->prev->next = body->next;
  else queue->first = body->next;
  if (body->next) body->next->prev = body->prev;
  else queue->last = body->prev;
  queue->size--;
  return body;
}

static void free_first(struct lc_queue *queue) {
  struct lc_body *body = unlink_body(queue, queue->first);
  free(body->needs);
  free(body);
}

static struct lc_body *new_body(const struct lanectl *lc, long id, const unsigned char *needs) {
  struct lc_body *body = allocate(1, sizeof *body);

  body->id = id;
  body->needs = allocate(lc->rule_count, 1);
  memcpy(body->needs, needs, lc->rule_count);
  return body;
}

static void push_recent(struct lanectl *lc, struct lc_body *body) {
  if (lc->recent.size == lc->recent.capacity) free_first(&lc->recent);
  push_last(&lc->recent, body);
}

struct lanectl *lc_open(const unsigned long *capacities, long lane_count,
                        const struct lc_rule *rules, size_t rule_count) {
  struct lanectl *lc = allocate(1, sizeof *lc);
  long lane;
  size_t rule;

  lc->lanes = allocate((size_t)lane_count, sizeof *lc->lanes);
  lc->lane_count = lane_count;
  for (lane = 0; lane < lane_count; lane++) lc->lanes[lane].capacity = capacities[lane];

  lc->rules = allocate(rule_count, sizeof *lc->rules);
  lc->rule_count = rule_count;
  lc->recent.capacity = 1;
  for (rule = 0; rule < rule_count; rule++) {
    lc->rules[rule] = rules[rule];
    if (rules[rule].window > lc->recent.capacity) lc->recent.capacity = rules[rule].window;
  }
  lc->undo_lane = LC_NO_LANE;
  return lc;
}

void lc_close(struct lanectl *lc) {
  long lane;

  for (lane = 0; lane < lc->lane_count; lane++) {
    while (lc->lanes[lane].first) free_first(&lc->lanes[lane]);
  }
  while (lc->recent.first) free_first(&lc->recent);
  free(lc->lanes);
  free(lc->rules);
  free(lc);
}

/* A body goes behind one with the same options, so that the fronts offer a mix. Failing that, it
 * takes the shortest lane that has room. The lowest lane wins a tie. */
static long entry_lane(const struct lanectl *lc, const unsigned char *needs) {
  long lane, shortest = LC_NO_LANE;

  for (lane = 0; lane < lc->lane_count; lane++) {
    const struct lc_queue *queue = &lc->lanes[lane];
    if (queue->size == queue->capacity) continue;
    if (queue->last && memcmp(queue->last->needs, needs, lc->rule_count) == 0) return lane;
    if (shortest == LC_NO_LANE || queue->size < lc->lanes[shortest].size) shortest = lane;
  }
  return shortest;
}

long lc_enter(struct lanectl *lc, long id, const unsigned char *needs) {
  long lane = entry_lane(lc, needs);

  return lc_place(lc, lane, id, needs, 0) ? lane : LC_NO_LANE;
}

int lc_place(struct lanectl *lc, long lane, long id, const unsigned char *needs, int is_held) {
  struct lc_body *body;

  if (lane < 0 || lane >= lc->lane_count) return 0;
  if (lc->lanes[lane].size == lc->lanes[lane].capacity) return 0;

  body = new_body(lc, id, needs);
  body->is_held = is_held;
  push_last(&lc->lanes[lane], body);
  lc->undo_lane = LC_NO_LANE; /* The released body's place may be taken now. */
  return 1;
}

void lc_remember(struct lanectl *lc, long id, const unsigned char *needs) {
  push_recent(lc, new_body(lc, id, needs));
  lc->undo_lane = LC_NO_LANE; /* The latest release has no lane to go back to. */
}

int lc_set_held(struct lanectl *lc, long id, int is_held) {
  long lane;
  struct lc_body *body;

  for (lane = 0; lane < lc->lane_count; lane++) {
    for (body = lc->lanes[lane].first; body; body = body->next) {
      if (body->id != id) continue;
      body->is_held = is_held;
      return 1;
    }
  }
  return 0;
}

static int breaks_a_rule(const struct lanectl *lc, const struct lc_body *next) {
  size_t rule;

  for (rule = 0; rule < lc->rule_count; rule++) {
    const struct lc_body *body = lc->recent.last;
    unsigned long seen, count = 1;
    if (!next->needs[rule]) continue;
    for (seen = 1; body && seen < lc->rules[rule].window; seen++, body = body->prev) {
      count += body->needs[rule];
    }
    if (count > lc->rules[rule].limit) return 1;
  }
  return 0;
}

/* The oldest front body that keeps every rule goes, or else the oldest of all. Holds are skipped. */
static long release_lane(const struct lanectl *lc) {
  long lane, best = LC_NO_LANE;
  int best_breaks = 0;

  for (lane = 0; lane < lc->lane_count; lane++) {
    const struct lc_body *front = lc->lanes[lane].first;
    int breaks;
    if (!front || front->is_held) continue;
    breaks = breaks_a_rule(lc, front);
    if (best == LC_NO_LANE || breaks < best_breaks ||
        (breaks == best_breaks && front->id < lc->lanes[best].first->id)) {
      best = lane;
      best_breaks = breaks;
    }
  }
  return best;
}

static void release_from(struct lanectl *lc, long lane) {
  struct lc_queue *queue = &lc->lanes[lane];

  push_recent(lc, unlink_body(queue, queue->first));
  lc->undo_lane = lane;
}

long lc_release(struct lanectl *lc) {
  long lane = release_lane(lc);

  if (lane != LC_NO_LANE) release_from(lc, lane);
  return lane;
}

int lc_overrule(struct lanectl *lc, long lane) {
  if (lc->undo_lane == LC_NO_LANE || lane == lc->undo_lane) return 0;
  if (lane < 0 || lane >= lc->lane_count) return 0;
  if (!lc->lanes[lane].first || lc->lanes[lane].first->is_held) return 0;

  push_first(&lc->lanes[lc->undo_lane], unlink_body(&lc->recent, lc->recent.last));
  release_from(lc, lane);
  return 1;
}
