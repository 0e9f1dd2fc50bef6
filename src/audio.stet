// The made-up audio. A block is four 16-bit samples of white noise, and stands in for a real block
// of some hundreds of kilobytes. It's worked out from its number, so any read can be checked.

pub fn block(number: Int) -> u64 {
  // This is SplitMix64, in which no two numbers give the same bits.
  var bits = (u64.wrap(number) +% 1) *% 0x9e37_79b9_7f4a_7c15
  bits = (bits ^ (bits >> 30)) *% 0xbf58_476d_1ce4_e5b9
  bits = (bits ^ (bits >> 27)) *% 0x94d0_49bb_1331_11eb
  bits ^ (bits >> 31)
}

expect block(0) == 0xe220_a839_7b1d_cdaf and block(1) == 0x6e78_9e6a_a1b9_65f4
