#include "lib/periods_rt.c"
#include "lib/periods_try.c"
