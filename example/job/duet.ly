\version "2.24.0"
\include "english.ly"
\include "style.ily"

\new StaffGroup <<
  \new Staff { \clef alto \include "viola/notes.ily" }
  \new Staff { \clef bass \include "cello/notes.ily" }
>>
