\paper { #(define fonts (set-global-fonts #:roman "House Serif")) }
\header { tagline = \markup \epsfile #X #5 #"logo.eps" }
