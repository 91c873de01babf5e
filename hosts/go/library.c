// Has cgo compile the C that comes with the library.
#include "native/putwall_rt.c"
#include "native/putwall_try.c"
