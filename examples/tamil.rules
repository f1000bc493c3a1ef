# A small Tamil font. Unlike Devanagari, it has vowel signs that are drawn on both sides of their
# letter, and its consonants join across a virama in only two cases.

letters consonant: ka=க nga=ங ca=ச ja=ஜ nya=ஞ tta=ட nna=ண ta=த na=ந nnna=ன pa=ப ma=ம
letters consonant: ya=ய ra=ர rra=ற la=ல lla=ள llla=ழ va=வ sha=ஶ ssa=ஷ sa=ஸ ha=ஹ
letters vowel: a=அ aa=ஆ i=இ ii=ஈ u=உ uu=ஊ e=எ ee=ஏ ai=ஐ o=ஒ oo=ஓ au=ஔ aytham=ஃ
letters right_sign: aa_sign=U+0BBE i_sign=U+0BBF ii_sign=U+0BC0 u_sign=U+0BC1 uu_sign=U+0BC2
letters right_sign: au_mark=U+0BD7
letters left_sign: e_sign=U+0BC6 ee_sign=U+0BC7 ai_sign=U+0BC8
letters split_sign: o_sign=U+0BCA oo_sign=U+0BCB au_sign=U+0BCC
letters modifier: virama=U+0BCD
letters joiner: zwnj=U+200C zwj=U+200D
letters other: space=U+0020 comma=U+002C colon=U+003A

class mark: right_sign left_sign split_sign virama joiner
class base: consonant k_ssa

join marks: consonant|mark + mark
join kssa:  ka virama + ssa
join shrii: sha|sa virama + ra

feature forms:
replace split-o:  [o_sign] -> e_sign aa_sign
replace split-oo: [oo_sign] -> ee_sign aa_sign
replace split-au: [au_sign] -> e_sign au_mark
replace kssa:     [ka virama ssa] -> k_ssa
replace shrii:    [sha|sa virama ra ii_sign] -> sh_rii
replace pulli:    [base virama] -> *.pulli
replace with-u:   [base u_sign] -> *.u
replace with-uu:  [base uu_sign] -> *.uu

feature reorder:
move    left:     [left_sign] -> left over base
remove  joiners:  [joiner]
