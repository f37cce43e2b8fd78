.equation { display: flex; flex-wrap: wrap; align-items: center; justify-content: center; gap: 0.3em 0.55em; font-size: 1.1em; scroll-margin: 0.25rem }
.fraction { display: grid; font-weight: 600 }
.fraction > span { display: flex; flex-wrap: wrap; align-items: center; justify-content: center; gap: 0.15em; padding: 0.2em 0.15em }
.fraction > span + span { border-top: 1.5px solid }

b { padding: 0.1em 0.3em; border-radius: 0.35em; background: var(--metal); color: #1c1406; font-size: 0.88em; line-height: 1.2 }
