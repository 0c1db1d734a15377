test path_shift {
  "/flute.pdf", "/flute.pdf~"                       => :more_signs
  "/flute.pdf", "/flute.pdf.~2~"                    => :more_signs
  "/flute.pdf", "/FLUTE.BAK"                        => :more_signs
  "/flute.pdf", "/.Trash/flute.pdf"                 => :more_signs
  "/.notes", "/.notes~"                             => :more_signs
  "/.library/flute.pdf", "/flute.bak/"              => :more_signs
  "/x.tmp", "/.music.old/flute.pdf"                 => :fewer_signs
  "/~WRD0001.tmp", "/flute.pdf"                     => :fewer_signs
  "/.flute.pdf.X41k", "/flute.pdf"                  => :fewer_signs
  "/.library/flute.pdf.part", "/.library/flute.pdf" => :fewer_signs
  "/flute.pdf", "/Archive/old flute.pdf"            => :level
  "/flute.pdf", "/new/part"                         => :level
  "/.library/a.pdf", "/.library/b.pdf"              => :level
}
