// Builds the character tables from ICU 70 or later, for an overlay with a Chinese font. The library
// itself doesn't need ICU, so a server may fill in the tables from any other source.
#pragma once

#include <unicode/uchar.h>
#include <unicode/uniset.h>
#include <unicode/uscript.h>
#include <unicode/usetiter.h>

#include "comments.hpp"

namespace comments {
namespace detail {

// These are the scripts whose consonants Unicode 15.1 joins into conjuncts.
inline bool has_conjuncts(UChar32 c) {
  UErrorCode status = U_ZERO_ERROR;
  UScriptCode script = uscript_getScript(c, &status);
  return script == USCRIPT_BENGALI || script == USCRIPT_DEVANAGARI || script == USCRIPT_GUJARATI ||
         script == USCRIPT_MALAYALAM || script == USCRIPT_ORIYA || script == USCRIPT_TELUGU;
}

inline bool is_mark(UChar32 c) { return U_GET_GC_MASK(c) & (U_GC_MN_MASK | U_GC_ME_MASK); }

inline bool is_invisible(UChar32 c) { return u_hasBinaryProperty(c, UCHAR_DEFAULT_IGNORABLE_CODE_POINT); }

// u_isalnum would leave out numerals such as 〇, and vowel signs that stand alone, as in Burmese.
inline bool is_letter(UChar32 c) {
  return (U_GET_GC_MASK(c) & (U_GC_L_MASK | U_GC_ND_MASK | U_GC_NL_MASK | U_GC_MC_MASK)) && !is_invisible(c);
}

inline comments_Category category_of(UChar32 c) {
  int syllabic = has_conjuncts(c) ? u_getIntPropertyValue(c, UCHAR_INDIC_SYLLABIC_CATEGORY) : U_INSC_OTHER;
  switch (u_getIntPropertyValue(c, UCHAR_GRAPHEME_CLUSTER_BREAK)) {
    case U_GCB_CONTROL:
    case U_GCB_CR:
    case U_GCB_LF: return comments_Category_control;
    case U_GCB_EXTEND:
      if (syllabic == U_INSC_VIRAMA) return comments_Category_linker;
      return is_mark(c) && !is_invisible(c) ? comments_Category_accent : comments_Category_extend;
    case U_GCB_ZWJ: return comments_Category_joiner;
    case U_GCB_SPACING_MARK: return comments_Category_spacing_mark;
    case U_GCB_PREPEND: return comments_Category_prepend;
    case U_GCB_REGIONAL_INDICATOR: return comments_Category_regional_indicator;
    case U_GCB_L: return comments_Category_hangul_l;
    case U_GCB_V: return comments_Category_hangul_v;
    case U_GCB_T: return comments_Category_hangul_t;
    case U_GCB_LV: return comments_Category_hangul_lv;
    case U_GCB_LVT: return comments_Category_hangul_lvt;
  }
  if (u_hasBinaryProperty(c, UCHAR_EXTENDED_PICTOGRAPHIC)) return comments_Category_pictograph;
  return syllabic == U_INSC_CONSONANT ? comments_Category_consonant : comments_Category_other;
}

inline uint8_t width_of(UChar32 c, comments_Category category) {
  switch (category) {
    case comments_Category_control:
    case comments_Category_accent:
    case comments_Category_linker:
    case comments_Category_joiner:
    case comments_Category_hangul_v:
    case comments_Category_hangul_t: return 0;
    case comments_Category_pictograph:
    case comments_Category_regional_indicator: return 2;
    case comments_Category_extend:
      if (is_invisible(c)) return 0;
  }

  // Unicode's widths stop at 2, and these glyphs are a favorite way to overrun a line. These
  // are estimates, so a real overlay should measure its own font.
  switch (c) {
    case 0x2E3A: return 4;                                 // Two-em dash
    case 0x2E3B: case 0xA9C5: return 6;                    // Three-em dash, Javanese pada luhur
    case 0xFDFD: case 0x1242B: case 0x12219: return 20;    // Basmala, two cuneiform signs
  }

  // A Chinese font draws the symbols of ambiguous width, such as … and ★, two columns wide.
  int width = u_getIntPropertyValue(c, UCHAR_EAST_ASIAN_WIDTH);
  return width == U_EA_WIDE || width == U_EA_FULLWIDTH || width == U_EA_AMBIGUOUS ? 2 : 1;
}

}  // namespace detail

inline std::vector<CharRange> icu_ranges() {
  std::vector<CharRange> ranges;
  for (uint32_t c = 0; c <= UCHAR_MAX_VALUE; c++) {
    comments_Category category = detail::category_of(c);
    comments_Traits traits = {.category = category,
                              .width = detail::width_of(c, category),
                              .is_letter = detail::is_letter(c)};
    const comments_Traits *last = ranges.empty() ? nullptr : &ranges.back().traits;
    if (last && last->category == category && last->width == traits.width && last->is_letter == traits.is_letter) {
      ranges.back().last = c;
    } else {
      ranges.push_back({.first = c, .last = c, .traits = traits});
    }
  }
  return ranges;
}

// Returns every emoji sequence that Unicode recommends fonts to have.
inline std::vector<std::string> icu_emoji() {
  UErrorCode status = U_ZERO_ERROR;
  icu::UnicodeSet set(u"[:RGI_Emoji:]", status);
  if (U_FAILURE(status)) throw std::runtime_error(std::string("no emoji in ICU: ") + u_errorName(status));

  std::vector<std::string> emoji;
  for (icu::UnicodeSetIterator each(set); each.next();) {
    if (each.isString()) each.getString().toUTF8String(emoji.emplace_back());
  }
  return emoji;
}

inline Tables icu_tables() { return Tables(icu_ranges(), icu_emoji()); }

}  // namespace comments
