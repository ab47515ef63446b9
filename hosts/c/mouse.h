// Turns a mouse's place in the image into the grid point that's shown there.
#pragma once

#include <math.h>

#include "phosphor.h"

// Columns count from the left.
static inline int32_t grid_x(const phosphor_Settings *settings, int column) {
  return (int32_t)floor((column + 0.5) * settings->grid_width / settings->image_width);
}

// Rows count from the top, and the grid from the bottom.
static inline int32_t grid_y(const phosphor_Settings *settings, int row) {
  double from_bottom = settings->image_height - (row + 0.5);
  return (int32_t)floor(from_bottom * settings->grid_height / settings->image_height);
}
