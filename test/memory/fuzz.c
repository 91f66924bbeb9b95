/* Makes random calls of the old controller through its glue, sensible or not, for the sanitizers to
 * watch. It also checks the links of each queue, since a wrong one may not be followed for a while.
 * The seeds are fixed, so a failure repeats. */
#include <assert.h>
#include <string.h>

#include "controller.c"

enum { PLANTS = 2000, MAX_CALLS = 300, MAX_LANES = 12, MAX_RULES = 10 };

/* Stet's helpers for the glue. Each block has its exact size, and is freed when its call ends. */
static void *blocks[1024];
static size_t block_count;

static void *stet_allocate(size_t size) {
  assert(block_count < sizeof blocks / sizeof *blocks);
  return blocks[block_count++] = calloc(size, 1);
}

static void stet_append_items(void **data, size_t *size, size_t item_size, const void *items,
                              size_t count) {
  char *grown = stet_allocate((*size + count) * item_size);
  if (*size) memcpy(grown, *data, *size * item_size);
  memcpy(grown + *size * item_size, items, count * item_size);
  *data = grown;
  *size += count;
}

static void end_call(void) {
  while (block_count) free(blocks[--block_count]);
}

static uint64_t random_state;

static int64_t below(int64_t limit) {
  random_state = random_state * 6364136223846793005u + 1442695040888963407u;
  return (int64_t)(random_state >> 33) % limit;
}

/* Mostly from `least` to a little more, so that queues fill, and now and then the largest. */
static uint32_t size_from(uint32_t least) { return below(20) ? least + below(4) : UINT32_MAX; }

static Controller *open_plant(void) {
  size_t lane_count = 1 + below(MAX_LANES), rule_count = below(MAX_RULES + 1);
  uint32_t *capacities = stet_allocate(lane_count * sizeof *capacities);
  for (size_t i = 0; i < lane_count; i++) capacities[i] = size_from(1);

  Ratio *rules = stet_allocate(rule_count * sizeof *rules);
  for (size_t i = 0; i < rule_count; i++) {
    rules[i].limit = 1 + below(3);
    rules[i].window = size_from(rules[i].limit + 1);
  }

  return controller_Controller_open((U32Slice){capacities, lane_count},
                                    (RatioList){rules, rule_count});
}

static size_t checked_size(const struct lc_queue *queue) {
  const struct lc_body *previous = NULL;
  size_t size = 0;
  for (const struct lc_body *body = queue->first; body; body = body->next) {
    assert(body->prev == previous);
    previous = body;
    size++;
  }

  assert(queue->last == previous && queue->size == size && size <= queue->capacity);
  return size;
}

/* No body is lost or doubled: those in the lanes are all that entered and haven't left. */
static void check(Controller *controller, size_t entered, size_t released) {
  const struct lanectl *lc = unwrap(controller);
  State state = controller_Controller_state(controller);
  size_t in_lanes = 0;
  assert(state.lanes.size == (size_t)lc->lane_count);
  for (long lane = 0; lane < lc->lane_count; lane++) {
    assert(state.lanes.data[lane].size == checked_size(&lc->lanes[lane]));
    in_lanes += state.lanes.data[lane].size;
  }

  assert(in_lanes + released == entered);
  assert(state.recent.size == checked_size(&lc->recent));
  assert(state.recent.size == (released < lc->recent.capacity ? released : lc->recent.capacity));
}

enum call { ENTER, PLACE, REMEMBER, SET_HELD, RELEASE, OVERRULE, CALL_KINDS };

/* How often each kind of call was refused, and how often it was carried out. */
static long outcomes[CALL_KINDS][2];

static IntList some_rules(Controller *controller) {
  IntList rules = {0};
  for (size_t rule = 0; rule < unwrap(controller)->rule_count; rule++) {
    if (below(4) == 0) stet_push(&rules, (int64_t)rule);
  }

  return rules;
}

static void run_plant(void) {
  Controller *controller = open_plant();
  end_call();

  /* Entries are rare in some plants and common in others, so that some run empty and some full. */
  int64_t entry_share = below(6), entered = 0, released = 0;
  for (int64_t left = below(MAX_CALLS); left > 0; left--) {
    enum call call = below(10) < entry_share ? ENTER : (enum call)below(CALL_KINDS);
    bool is_done;
    if (call == ENTER) {
      is_done = controller_Controller_enter(controller, entered, some_rules(controller)).is_some;
      entered += is_done;
    } else if (call == PLACE) {
      int64_t lane = below(unwrap(controller)->lane_count + 4) - 2;
      Slot slot = {.body = entered, .is_held = below(3) == 0};
      is_done = controller_Controller_place(controller, lane, slot, some_rules(controller));
      entered += is_done;
    } else if (call == REMEMBER) {
      controller_Controller_remember(controller, entered, some_rules(controller));
      is_done = true;
      entered++;
      released++;
    } else if (call == SET_HELD) {
      int64_t body = below(entered + 2);
      is_done = controller_Controller_set_held(controller, body, below(3) == 0);
    } else if (call == RELEASE) {
      is_done = controller_Controller_release(controller).is_some;
      released += is_done;
    } else {
      int64_t lane = below(unwrap(controller)->lane_count + 4) - 2;
      is_done = controller_Controller_overrule(controller, lane);
    }

    outcomes[call][is_done]++;
    end_call();
    check(controller, entered, released);
    end_call();
  }

  controller_Controller_close(controller);
}

int main(void) {
  for (int plant = 0; plant < PLANTS; plant++) {
    random_state = plant;
    run_plant();
  }

  /* A run that never reached one of these would show little. */
  for (int call = 0; call < CALL_KINDS; call++) {
    assert(outcomes[call][true] > 1000);
    assert(outcomes[call][false] > 1000 || call == REMEMBER); /* That one can't be refused. */
  }

  return 0;
}
