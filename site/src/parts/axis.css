.axis { position: relative; height: 1.7rem; border-top: 1px solid currentColor; opacity: 0.75 }
span { position: absolute; translate: -50% 0; padding-top: 7px; font-size: 0.78rem; white-space: nowrap }
span::before { content: ""; position: absolute; top: 0; left: 50%; height: 5px; border-left: 1px solid }
