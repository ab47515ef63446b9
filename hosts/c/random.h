// Random numbers for tests, which are the same in every run (SplitMix64).
#pragma once

#include <stdint.h>

static inline uint64_t random_bits(void) {
  static uint64_t state;
  uint64_t bits = state += 0x9e3779b97f4a7c15;
  bits = (bits ^ bits >> 30) * 0xbf58476d1ce4e5b9;
  bits = (bits ^ bits >> 27) * 0x94d049bb133111eb;
  return bits ^ bits >> 31;
}

static inline int below(int limit) { return random_bits() % limit; }
