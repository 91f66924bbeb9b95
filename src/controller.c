// Answers controller.stet's port with the older controller. This file only converts values.
// files: legacy
// cc: -Ilegacy legacy/lanectl.c
#include <stdlib.h>
#include "lanectl.h"
#include "stet.h"

_Static_assert(sizeof(long) == sizeof(int64_t), "a body's number has to fit in a long");

static struct lanectl *unwrap(Controller *self) { return (struct lanectl *)self; }

static IntOrNone lane_or_none(long lane) {
  return lane == LC_NO_LANE ? (IntOrNone){0} : (IntOrNone){.is_some = true, .value = lane};
}

static void controller_free_Controller(Controller *self) { lc_close(unwrap(self)); }

static Controller *controller_Controller_open(U32Slice capacities, RatioList rules) {
  unsigned long *lc_capacities = stet_allocate(capacities.size * sizeof *lc_capacities);
  for (size_t i = 0; i < capacities.size; i++) lc_capacities[i] = capacities.data[i];

  struct lc_rule *lc_rules = stet_allocate(rules.size * sizeof *lc_rules);
  for (size_t i = 0; i < rules.size; i++) {
    lc_rules[i] = (struct lc_rule){.limit = rules.data[i].limit, .window = rules.data[i].window};
  }

  return (Controller *)lc_open(lc_capacities, (long)capacities.size, lc_rules, rules.size);
}

static unsigned char *needs_of(const struct lanectl *lc, IntList rules) {
  unsigned char *needs = stet_allocate(lc->rule_count + 1);  // Never of size 0.
  for (size_t i = 0; i < rules.size; i++) {
    if ((size_t)rules.data[i] >= lc->rule_count) abort();
    needs[rules.data[i]] = 1;
  }

  return needs;
}

static IntOrNone controller_Controller_enter(Controller *self, int64_t body, IntList rules) {
  struct lanectl *lc = unwrap(self);
  return lane_or_none(lc_enter(lc, body, needs_of(lc, rules)));
}

static bool controller_Controller_place(Controller *self, int64_t lane, Slot slot, IntList rules) {
  struct lanectl *lc = unwrap(self);
  return lc_place(lc, lane, slot.body, needs_of(lc, rules), slot.is_held);
}

static void controller_Controller_remember(Controller *self, int64_t body, IntList rules) {
  struct lanectl *lc = unwrap(self);
  lc_remember(lc, body, needs_of(lc, rules));
}

static bool controller_Controller_set_held(Controller *self, int64_t body, bool is_held) {
  return lc_set_held(unwrap(self), body, is_held);
}

static IntOrNone controller_Controller_release(Controller *self) {
  return lane_or_none(lc_release(unwrap(self)));
}

static bool controller_Controller_overrule(Controller *self, int64_t lane) {
  return lc_overrule(unwrap(self), lane);
}

static State controller_Controller_state(Controller *self) {
  const struct lanectl *lc = unwrap(self);
  State state = {0};
  for (long lane = 0; lane < lc->lane_count; lane++) {
    SlotList slots = {0};
    for (const struct lc_body *body = lc->lanes[lane].first; body; body = body->next) {
      stet_push(&slots, (Slot){.body = body->id, .is_held = body->is_held});
    }
    stet_push(&state.lanes, slots);
  }

  for (const struct lc_body *body = lc->recent.first; body; body = body->next) {
    stet_push(&state.recent, body->id);
  }
  return state;
}

static void controller_Controller_close(Controller *self) { controller_free_Controller(self); }
