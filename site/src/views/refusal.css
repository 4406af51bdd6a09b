.verdict { font-size: 1.05rem }
.verdict:only-child { padding-block: 56px; text-align: center }
