# bookmarks
A simulated volume whose files have lasting identities, and bookmarks that follow those files.
