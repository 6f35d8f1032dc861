/* race_screen.css counts on these two lines, in --tallest-warning. */
.caller.short { display: -webkit-box; overflow: hidden; -webkit-box-orient: vertical; -webkit-line-clamp: 2 }
