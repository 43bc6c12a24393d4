// A plain model of the README's words, in fractions of a kilogram. It knows nothing of rates or
// full bins, so it only fits a plant that keeps up with its feed. src/model.tests covers those, but
// rounds as the library does, so this one shows that the rounding doesn't add up to much.
#ifndef MODEL_H
#define MODEL_H

#include "testing.h"

typedef struct {
  double kg[STATIONS][CLASSES];
  double clogged_percent[STATIONS];
} Model;

static void model_crusher(Model *model, size_t at, const crushers_CrusherSpec *crusher) {
  for (size_t from = 0; from < CLASSES; from++) {
    double kg = model->kg[at][from], parts = 0;
    model->kg[at][from] = 0;
    if (sieves[from] <= crusher->setting_microns) {
      model->kg[crusher->outlet][from] += kg;
      continue;
    }

    for (size_t to = 0; to <= from; to++) parts += crusher->product.data[to];
    for (size_t to = 0; to <= from; to++) model->kg[crusher->outlet][to] += kg * crusher->product.data[to] / parts;
  }
}

static void model_screen(Model *model, size_t at, const crushers_ScreenSpec *screen, int64_t moisture) {
  double passes = screen->efficiency_percent / 100.0 * (1 - model->clogged_percent[at] / 100);
  for (size_t class = 0; class < CLASSES; class++) {
    double under = sieves[class] <= screen->mesh_microns ? model->kg[at][class] * passes : 0;
    model->kg[screen->undersize_outlet][class] += under;
    model->kg[screen->oversize_outlet][class] += model->kg[at][class] - under;
    model->kg[at][class] = 0;
  }

  if (moisture > screen->wet_above_percent) {
    model->clogged_percent[at] += (moisture - screen->wet_above_percent) * screen->clogs_percent_per_hour / 60.0;
  }
}

#endif
