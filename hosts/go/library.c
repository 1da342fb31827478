#include "lib/scripture_rt.c"
#include "lib/scripture_try.c"
