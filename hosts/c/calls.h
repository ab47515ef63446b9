// The library's calls, for tests that expect them to succeed. The demo doesn't use these, so that
// it reads on its own.
#pragma once

#include "check.h"
#include "phosphor.h"

static const int64_t MILLISECOND = 1000000, SECOND = 1000000000;

static inline phosphor_Display new_display(phosphor_Settings settings) {
  phosphor_DisplayOrBadSetting made = phosphor_Display_new(&settings);
  CHECK(made.kind == phosphor_DisplayOrBadSetting_ok);
  return made.ok;
}

static inline void set_speeds(phosphor_Display *display, int64_t draw_speed, int64_t move_speed) {
  phosphor_NothingOrBadSetting set = phosphor_Display_set_speeds(display, draw_speed, move_speed);
  CHECK(set.kind == phosphor_NothingOrBadSetting_ok);
}

// This one may be refused.
static inline phosphor_NothingOrBadCommand try_submit(phosphor_Display *display,
                                                      const phosphor_Command *batch, size_t size) {
  return phosphor_Display_submit(display, (phosphor_CommandSlice){batch, size});
}

static inline void submit(phosphor_Display *display, const phosphor_Command *batch, size_t size) {
  CHECK(try_submit(display, batch, size).kind == phosphor_NothingOrBadCommand_ok);
}

static inline bool is_refusal(phosphor_NothingOrBadCommand answer, int64_t index,
                              phosphor_Reason reason) {
  return answer.kind == phosphor_NothingOrBadCommand_failed && answer.failed.index == index &&
         answer.failed.reason == reason;
}

static inline phosphor_Report advance(phosphor_Display *display, int64_t until) {
  phosphor_ReportOrBadFrame frame = phosphor_Display_advance(display, until);
  CHECK(frame.kind == phosphor_ReportOrBadFrame_ok);
  return frame.ok;
}

static inline void read_light(const phosphor_Display *display, phosphor_Light *light, size_t size) {
  phosphor_MutableLightSlice image = {light, size};
  CHECK(phosphor_Display_read_light(display, image).kind == phosphor_NothingOrBadBuffer_ok);
}

static inline void read_pixels(const phosphor_Display *display, uint32_t *pixels, size_t size,
                               int64_t stride) {
  phosphor_MutableU32Slice image = {pixels, size};
  phosphor_NothingOrBadBuffer read = phosphor_Display_read_pixels(display, image, stride);
  CHECK(read.kind == phosphor_NothingOrBadBuffer_ok);
}

static inline void hold_pen(phosphor_Display *display, int32_t x, int32_t y, int64_t radius) {
  CHECK(phosphor_Display_hold_pen(display, x, y, radius).kind == phosphor_NothingOrBadPen_ok);
}

static inline void read_hits(const phosphor_Display *display, phosphor_Hit *hits, size_t size) {
  phosphor_MutableHitSlice buffer = {hits, size};
  CHECK(phosphor_Display_read_hits(display, buffer).kind == phosphor_NothingOrBadBuffer_ok);
}
