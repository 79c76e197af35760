.thumbnail { position: relative; width: 10rem; height: 1rem; border-radius: 2px; background: light-dark(#efe6cf, #38342b) }
.thumbnail > span { position: absolute; inset-block: 0; width: 2px; translate: -50%; background: var(--score) }
