/* A phone on its side shows a table that scrolls sideways, and Hand back has to stay in view. The
   inset covers the padding of the box that scrolls. */
section :global(tr > :last-child) { position: sticky; inset-inline-end: -10px; }
