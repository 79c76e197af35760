/* This only disables its fields together. They're laid out as the form's own. */
.lockable { display: contents }
