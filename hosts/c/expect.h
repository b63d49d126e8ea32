// What the C tests share.
#include <stdio.h>
#include <stdlib.h>

#include "beds.h"

#define EXPECT(condition) \
  ((condition) ? (void)0 : (printf("%s:%d: FAILED: %s\n", __FILE__, __LINE__, #condition), exit(1)))

// In every result type, `ok` is the first case and `failed` is the second.
#define EXPECT_OK(call) EXPECT((call).kind == beds_NothingOrProblem_ok)
#define EXPECT_REFUSED(call, problem)                    \
  do {                                                   \
    __typeof__(call) answer = (call);                    \
    EXPECT(answer.kind == beds_NothingOrProblem_failed); \
    EXPECT(answer.failed == beds_Problem_##problem);     \
  } while (0)
