<svg xmlns="http://www.w3.org/2000/svg" width="919.5" height="1000.0" viewBox="0 0 919.5 1000.0">
<path d="M644.1,738.7C707.6,750.2 769.5,747.9 799.4,696.1C837.8,629.7 779.3,558.3 721.0,500.0C700.6,479.6 677.4,462.5 652.2,449.0M528.5,400.1C503.3,386.7 480.1,369.5 459.7,349.1C439.4,328.8 416.2,311.6 390.9,298.1M275.4,261.3C211.9,249.8 150.0,252.1 120.1,303.9C81.7,370.3 140.2,441.7 198.5,500.0C218.8,520.4 242.0,537.5 267.3,551.0M390.9,599.9C416.2,613.3 439.4,630.5 459.7,650.9C480.1,671.2 503.3,688.4 528.5,701.9" fill="none" stroke="#1f2624" stroke-width="71.9"/>
<path d="M644.1,738.7C707.6,750.2 769.5,747.9 799.4,696.1C837.8,629.7 779.3,558.3 721.0,500.0C700.6,479.6 677.4,462.5 652.2,449.0M528.5,400.1C503.3,386.7 480.1,369.5 459.7,349.1C439.4,328.8 416.2,311.6 390.9,298.1M275.4,261.3C211.9,249.8 150.0,252.1 120.1,303.9C81.7,370.3 140.2,441.7 198.5,500.0C218.8,520.4 242.0,537.5 267.3,551.0M390.9,599.9C416.2,613.3 439.4,630.5 459.7,650.9C480.1,671.2 503.3,688.4 528.5,701.9" fill="none" stroke="#2f7f6f" stroke-width="51.7"/>
<path d="M407.7,692.2C383.4,707.3 356.9,718.8 329.1,726.3C249.5,747.6 158.4,762.5 120.1,696.1C90.2,644.3 119.1,589.5 160.9,540.3M250.5,458.7C274.8,443.5 301.3,432.0 329.1,424.6C356.9,417.1 383.4,405.6 407.7,390.5M511.8,307.8C536.1,292.7 562.5,281.2 590.4,273.7C670.0,252.4 761.1,237.5 799.4,303.9C829.3,355.7 800.4,410.5 758.6,459.7M669.0,541.3C644.7,556.5 618.2,568.0 590.4,575.4C562.5,582.9 536.1,594.4 511.8,609.5" fill="none" stroke="#1f2624" stroke-width="71.9"/>
<path d="M407.7,692.2C383.4,707.3 356.9,718.8 329.1,726.3C249.5,747.6 158.4,762.5 120.1,696.1C90.2,644.3 119.1,589.5 160.9,540.3M250.5,458.7C274.8,443.5 301.3,432.0 329.1,424.6C356.9,417.1 383.4,405.6 407.7,390.5M511.8,307.8C536.1,292.7 562.5,281.2 590.4,273.7C670.0,252.4 761.1,237.5 799.4,303.9C829.3,355.7 800.4,410.5 758.6,459.7M669.0,541.3C644.7,556.5 618.2,568.0 590.4,575.4C562.5,582.9 536.1,594.4 511.8,609.5" fill="none" stroke="#d9a441" stroke-width="51.7"/>
<path d="M580.6,509.7C579.7,481.1 582.9,452.4 590.4,424.6C597.8,396.7 601.1,368.1 600.2,339.5M574.3,221.0C552.5,160.2 519.5,107.8 459.7,107.8C383.0,107.8 350.4,194.1 329.1,273.7C321.6,301.6 318.4,330.2 319.3,358.8M338.9,490.3C339.8,518.9 336.6,547.6 329.1,575.4C321.6,603.3 318.4,631.9 319.3,660.5M345.2,779.0C367.0,839.8 400.0,892.2 459.7,892.2C536.4,892.2 569.1,805.9 590.4,726.3C597.8,698.4 601.1,669.8 600.2,641.2" fill="none" stroke="#1f2624" stroke-width="71.9"/>
<path d="M580.6,509.7C579.7,481.1 582.9,452.4 590.4,424.6C597.8,396.7 601.1,368.1 600.2,339.5M574.3,221.0C552.5,160.2 519.5,107.8 459.7,107.8C383.0,107.8 350.4,194.1 329.1,273.7C321.6,301.6 318.4,330.2 319.3,358.8M338.9,490.3C339.8,518.9 336.6,547.6 329.1,575.4C321.6,603.3 318.4,631.9 319.3,660.5M345.2,779.0C367.0,839.8 400.0,892.2 459.7,892.2C536.4,892.2 569.1,805.9 590.4,726.3C597.8,698.4 601.1,669.8 600.2,641.2" fill="none" stroke="#b5483a" stroke-width="51.7"/>
</svg>
