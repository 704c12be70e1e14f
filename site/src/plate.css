/* Brass looks the same by day and by night, so these colors ignore dark mode. */
.plate {
  --rivet: radial-gradient(circle, #fff3c9 0 1px, #8a6d2a 2px 4px, transparent 5px);
  display: grid;
  align-content: space-between;
  padding: 1.1rem 1.6rem 1.5rem;
  border-radius: 10px;
  color: #2c230c;
  background:
    var(--rivet) top 5px left 5px / 16px 16px no-repeat,
    var(--rivet) top 5px right 5px / 16px 16px no-repeat,
    var(--rivet) bottom 5px left 5px / 16px 16px no-repeat,
    var(--rivet) bottom 5px right 5px / 16px 16px no-repeat,
    linear-gradient(135deg, #ecd796, #d8bb6e 45%, #e8d08b 70%, #cfae5c);
  box-shadow: inset 0 0 0 1px #8a6d2a, inset 0 0 0 3px #f3e3ad, 0 1px 3px #0003;
}

p { margin: 0; text-align: center; font-family: var(--font-heading); overflow-wrap: anywhere }
.maker { font-size: 1.1rem; font-weight: 700; letter-spacing: .06em; text-transform: uppercase }
.nickname { font-style: italic }
dl { display: grid; grid-template-columns: 2fr 3fr; gap: .45rem .75rem; align-items: center; margin: .8rem 0 0 }
dt { color: inherit; font-size: .75rem; font-weight: 700; letter-spacing: .1em; line-height: 1.25; text-transform: uppercase }
em { font-family: var(--font-heading); font-size: .85rem; font-weight: 400; letter-spacing: 0; text-transform: none }
small { display: block; color: #54441a; font-size: .8rem; font-weight: 400; letter-spacing: 0; text-transform: none; overflow-wrap: anywhere }

dd {
  margin: 0;
  padding: .3rem .6rem;
  border-radius: 3px;
  background: #2c230c;
  color: #f6e7b4;
  font-family: var(--font-stamped);
  letter-spacing: .08em;
  overflow-wrap: anywhere;
}

dd.unknown { background: none; color: #54441a; outline: 1px dashed #6b5620; outline-offset: -1px }
