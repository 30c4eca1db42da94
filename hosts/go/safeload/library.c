#include "lib/safeload_rt.c"
#include "lib/safeload_try.c"
