// In every weave here, each thread is tied once per repeat, a fixed step along from its neighbor.
// Threads run lengthwise (the warp) and picks run across (the weft). Both are counted from 0.

// How many threads, and how many picks, it takes for a weave to start again.
pub type Repeat = Int where it >= 2

// The yarn that lies on top everywhere but at the binding points.
pub type Face = warp | weft
