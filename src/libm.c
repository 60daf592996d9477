// The C side of libm.stet.
// cc: -lm
#include <math.h>
#include "stet.h"

static double libm_erf(double x) { return erf(x); }

static double libm_exp(double x) { return exp(x); }

static F64List libm_exp_each(F64Slice xs) {
  F64List results = {0};
  for (size_t i = 0; i < xs.size; i++) stet_push(&results, exp(xs.data[i]));
  return results;
}

// lgamma also sets the global signgam, which nothing here reads.
static double libm_lgamma(double x) { return lgamma(x); }
