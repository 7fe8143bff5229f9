// Why the simulated heads see what the proof of the repair assumes.

part of track

proof fn word_fits_its_slot(word: Cells) {
  require word.bit_width() < 128
  claim word.shl(1).shr(1) == word and not is_set(word.shl(1), 0) by bits
}
