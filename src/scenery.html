<defs>
<linearGradient id="fold" x2="48" gradientUnits="userSpaceOnUse" spreadMethod="repeat">
<stop stop-color="#1b1238"/><stop offset="0.5" stop-color="#2f2058"/><stop offset="1" stop-color="#1b1238"/>
</linearGradient>
<linearGradient id="velvet" x2="20" gradientUnits="userSpaceOnUse" spreadMethod="repeat">
<stop stop-color="#6d0f22"/><stop offset="0.5" stop-color="#b3233a"/><stop offset="1" stop-color="#6d0f22"/>
</linearGradient>
<linearGradient id="boards" x2="0" y2="1"><stop stop-color="#42261f"/><stop offset="1" stop-color="#85502f"/></linearGradient>
<radialGradient id="alarm"><stop stop-color="#ff3b30" stop-opacity="0.85"/><stop offset="1" stop-color="#ff3b30" stop-opacity="0"/></radialGradient>
<radialGradient id="light"><stop offset="0.5" stop-color="#ffefb8" stop-opacity="0.4"/><stop offset="1" stop-color="#ffefb8" stop-opacity="0"/></radialGradient>
</defs>
<rect width="100%" height="100%" fill="#160f2b"/>
<rect width="960" height="325" fill="url(#fold)"/>
<rect y="325" width="960" height="205" fill="url(#boards)"/>
<path d="M60 325L-80 530M144 325L32 530M228 325L144 530M312 325L256 530M396 325L368 530M480 325V530M564 325L592 530M648 325L704 530M732 325L816 530M816 325L928 530M900 325L1040 530" stroke="#2a150f" opacity="0.3"/>
<path d="M0 0H105Q90 230 24 310Q44 360 40 410L0 420ZM960 0H855Q870 230 936 310Q916 360 920 410L960 420Z" fill="url(#velvet)"/>
<path d="M0 306L26 310M960 306L934 310" stroke="#f0bf4c" stroke-width="7" stroke-linecap="round"/>
<path d="M-4 -4V68H0q40 30 80 0q40 30 80 0q40 30 80 0q40 30 80 0q40 30 80 0q40 30 80 0q40 30 80 0q40 30 80 0q40 30 80 0q40 30 80 0q40 30 80 0q40 30 80 0h4V-4Z" fill="#8f182e" stroke="#f0bf4c" stroke-width="3"/>
<rect y="528" width="960" height="12" fill="#8f182e"/>
<path d="M20 534H950" stroke="#ffe29a" stroke-width="6" stroke-linecap="round" stroke-dasharray="0 40"/>
