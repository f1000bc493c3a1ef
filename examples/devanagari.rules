# A small Devanagari font, for Hindi and Marathi. README.md describes the format.

letters consonant: ka=U+0915 kha=U+0916 ga=U+0917 gha=U+0918 nga=U+0919 ca=U+091A cha=U+091B
letters consonant: ja=U+091C jha=U+091D nya=U+091E tta=U+091F ttha=U+0920 dda=U+0921 ddha=U+0922
letters consonant: nna=U+0923 ta=U+0924 tha=U+0925 da=U+0926 dha=U+0927 na=U+0928 nnna=U+0929
letters consonant: pa=U+092A pha=U+092B ba=U+092C bha=U+092D ma=U+092E ya=U+092F ra=U+0930
letters consonant: rra=U+0931 la=U+0932 lla=U+0933 llla=U+0934 va=U+0935 sha=U+0936 ssa=U+0937
letters consonant: sa=U+0938 ha=U+0939
letters consonant: qa=U+0958 khha=U+0959 ghha=U+095A za=U+095B dddha=U+095C rha=U+095D fa=U+095E
letters consonant: yya=U+095F
letters vowel: a=U+0905 aa=U+0906 i=U+0907 ii=U+0908 u=U+0909 uu=U+090A ri=U+090B e=U+090F
letters vowel: ai=U+0910 o=U+0913 au=U+0914 candra_o=U+0911
letters matra: aa_sign=U+093E i_sign=U+093F ii_sign=U+0940 u_sign=U+0941 uu_sign=U+0942
letters matra: ri_sign=U+0943 e_sign=U+0947 ai_sign=U+0948 o_sign=U+094B au_sign=U+094C
letters matra: candra_e_sign=U+0945 candra_o_sign=U+0949
letters bindu: candrabindu=U+0901 anusvara=U+0902 visarga=U+0903
letters modifier: nukta=U+093C virama=U+094D
letters joiner: zwnj=U+200C zwj=U+200D
letters other: space=U+0020 comma=U+002C colon=U+003A danda=U+0964

class mark: matra bindu modifier joiner

# A letter starts a new cluster unless a join keeps it.
join marks:        consonant|vowel|mark + mark
join conjunct:     virama + consonant
join zwj-conjunct: virama zwj + consonant

class conjunct: k_ssa j_nya t_ta d_ya d_dha sh_ra ra_u ra_uu
class base:     consonant conjunct *.nukta *.rakar
class half:     *.half

# The features run in turn. After each step, the search starts again from the top of the feature.
feature conjuncts:
replace stray-sign: edge [matra|bindu|virama] !base|half|dotted_circle -> dotted_circle *
replace nukta:      [consonant nukta] -> *.nukta
replace kssa:       [ka virama ssa] -> k_ssa
replace jnya:       [ja virama nya] -> j_nya
replace reph:       edge [ra virama] base -> reph
replace shra:       [sha virama ra] -> sh_ra
replace rakar:      [base virama ra] -> *.rakar
replace tta:        [ta virama ta] -> t_ta
replace dya:        [da virama ya] -> d_ya
replace ddha:       [da virama dha] -> d_dha

feature forms:
replace half:       [base virama] base|half|zwj -> *.half
replace ru:         [ra u_sign] -> ra_u
replace ruu:        [ra uu_sign] -> ra_uu

feature reorder:
remove  joiners:    [joiner]
move    reph-last:  [reph] -> right over base|half|matra
move    i-first:    [i_sign] -> left over base|half|dotted_circle
replace reph-bindu: [reph anusvara] -> reph_anusvara
