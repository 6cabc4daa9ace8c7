// The one limit on memory for the programs that use a collection of over 4 GiB.
import unix

// The package's buffers are about 1 MiB. The rest is room for the runtime, and for the ledgers that
// a program keeps, which take 21 MB in fetch_memory.stet.
const memory_limit = 32 << 20

data TooMuchMemory { call: Text, peak: Int }

// Fails if the process has ever been over the limit, and names the call that has just ended.
pub fn check_peak_memory(call: Str) {
  :ok(_, _, peak) = Process.resource_usage() else panic("the peak memory is known")
  if peak > memory_limit { fail TooMuchMemory { call, peak } }
}
