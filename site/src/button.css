/* Only its label fades while it has the focus, so that the ring stays clear. */
button[aria-disabled="true"]:focus-visible { opacity: 1; color: color-mix(in srgb, var(--muted-foreground) 50%, transparent) }
