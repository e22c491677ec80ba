.trial { display: grid; grid-template-columns: minmax(0, 1fr); gap: 1.25rem; transition: opacity .15s }
.trial[aria-busy=true] { opacity: .55 }
#charted { margin: 0; scroll-margin-top: 4.5rem }
.alert { overflow-wrap: anywhere }
