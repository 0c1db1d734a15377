test shift {
  "/flute.pdf", "/flute.pdf~"                       => :aside
  "/flute.pdf", "/flute.pdf.~2~"                    => :aside
  "/flute.pdf", "/FLUTE.BAK"                        => :aside
  "/flute.pdf", "/.Trash/flute.pdf"                 => :aside
  "/.notes", "/.notes~"                             => :aside
  "/.library/flute.pdf", "/flute.bak/"              => :aside
  "/x.tmp", "/.music.old/flute.pdf"                 => :back
  "/~WRD0001.tmp", "/flute.pdf"                     => :back
  "/.flute.pdf.X41k", "/flute.pdf"                  => :back
  "/.library/flute.pdf.part", "/.library/flute.pdf" => :back
  "/flute.pdf", "/Archive/old flute.pdf"            => :level
  "/flute.pdf", "/new/part"                         => :level
  "/.library/a.pdf", "/.library/b.pdf"              => :level
}
