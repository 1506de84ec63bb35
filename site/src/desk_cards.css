/* Notes are on yellow, so that nobody mistakes their field for the reply's. */
.notes { background: light-dark(#fdf8e7, #272316); border-color: light-dark(#eadfb4, #4a4226) }
.notes textarea { width: 100% }
.note { padding-inline-start: 0.75rem; border-inline-start: 2px solid light-dark(#d9c572, #77692f) }
.note p { margin: 0 }
